@media (max-width: 26rem) {
  .breakdown :global(:is(th, td)) { padding-inline: 0.15rem; font-size: 0.8rem }
}
