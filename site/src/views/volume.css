.volume { display: flex; align-items: center; gap: 0.4rem; margin-left: auto }
input { width: 6rem }

/* The notice has to fit where the switch was, or it would take its room from the map. */
@media (max-width: 53rem) {
  small { font-size: 0.68rem; line-height: 1.1 }
}
