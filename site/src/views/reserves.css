.reserves { display: grid; gap: 0.5rem; margin-top: 0.75rem }
header { display: flex; align-items: center; justify-content: space-between; gap: 0.5rem }
hgroup { margin: 0 }
h2 { margin: 0; font: italic 1.35rem / 1.1 var(--font-heading) }
p { margin: 0; font-size: 0.85rem; line-height: 1.35 }
.fund b { color: var(--foreground) }

.plan { padding: 0.6rem 0.75rem; border: 1px dashed #8d8160; border-radius: 0.4rem }
.plan .row { margin-top: 0.5rem }
.refusal { color: #ac3517 }

ul { margin: 0; padding: 0; list-style: none }
ul:empty { display: none }

li {
  display: grid;
  grid-template-columns: 1fr auto auto;
  align-items: center;
  gap: 0.5rem;
  margin: 0;
  border-top: 1px solid var(--rule);
  font-size: 0.85rem;
}

li > :first-child { justify-self: start; text-align: start }
