.letters { display: grid; gap: 0.75rem; margin: 0.75rem 0; padding: 0; list-style: none }
