kbd { margin-inline-start: 0.2rem; border: 1px solid; background: none; color: inherit; box-shadow: none; }
