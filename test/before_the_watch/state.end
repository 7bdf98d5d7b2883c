
1961398659 11162 6 4 9982
