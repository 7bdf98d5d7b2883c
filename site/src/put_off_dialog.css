p:focus { outline: none }
li .alert { margin-top: .4rem }
