li {
  margin: 0;
  padding: 0.8rem 0.9rem;
  border-radius: 2px;
  background: #fffcf2;
  box-shadow: 0 1px 4px rgb(70 50 10 / 0.25);
}

li.answered { background: #e9ecd3; box-shadow: inset 0 0 0 1px #c3caa0 }
h2 { margin: 0; font: 600 1.15rem var(--font-heading) }

blockquote {
  margin: 0.3rem 0 0.6rem;
  padding: 0;
  border: 0;
  color: inherit;
  font: italic 1rem / 1.3 var(--font-heading);
}

small { color: var(--muted-foreground); font: 0.78rem var(--font-sans) }
blockquote small { display: block; margin-top: 0.2rem }
.recorder { display: flex; flex-wrap: wrap; align-items: center; gap: 0.3rem 0.6rem }
.recorder small { flex: 1 1 7rem }
.outcome { margin: 0; font-size: 0.85rem; line-height: 1.35 }
.outcome:not(:empty) { margin-top: 0.5rem }
