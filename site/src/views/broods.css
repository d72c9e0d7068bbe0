.broods { margin: 0; padding: 0; list-style: none }
li { margin: 0; border-bottom: 1px solid var(--rule) }
p { margin: 0 }

.rumor, .heading {
  display: grid;
  grid-template-columns: auto 1fr auto;
  align-items: center;
  gap: 0.8rem;
  width: 100%;
  padding: 0.6rem 0;
  text-align: start;
}

.emblem { width: 4.2rem; height: 2.3rem; border-radius: 0.4rem }
.heading .emblem { background: #16221d; stroke: var(--glow); stroke-width: 0.75 }

.rumor { color: var(--muted-foreground); font: italic 0.98rem / 1.25 var(--font-heading) }
.rumor .emblem { display: grid; place-items: center; border: 1px dashed #b5a886 }

.title { display: grid }
.title b { color: var(--ink); font: 600 1.2rem / 1.15 var(--font-heading) }
.title small { color: var(--muted-foreground); font-weight: 400 }

.notes { display: grid; gap: 0.7rem; padding-bottom: 0.9rem }
.call { display: flex; align-items: center; justify-content: space-between; gap: 0.6rem }
.call p { font: italic 1rem var(--font-heading) }

/* It's as wide for "Stop", so that the description doesn't shift when it's pressed. */
.call button { flex: none; min-width: 7.25rem }
