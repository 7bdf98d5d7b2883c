@media (max-width: 48rem) {
  .list > li > div { flex-basis: 100% }
}
