.tally { display: grid; grid-template-columns: 1fr 1fr; gap: 0.3rem 0.7rem }

.tally p {
  margin: 0;
  padding-bottom: 0.4rem;
  background: linear-gradient(90deg, var(--primary) var(--share), var(--rule) 0) bottom / 100% 3px no-repeat;
  color: var(--muted-foreground);
  font-size: 0.8rem;
}

.tally b { color: var(--foreground) }

.next, .ending {
  margin: 0.75rem 0 0.4rem;
  padding: 0.6rem 0.75rem;
  border-radius: 0.4rem;
  background: #e6e6c6;
  font-size: 0.88rem;
  line-height: 1.35;
}

.ending { padding: 0.9rem; scroll-margin: 8rem }
h2 { margin: 0; font: italic 1.35rem var(--font-heading) }
.ending p { margin: 0.3rem 0 0.7rem }
