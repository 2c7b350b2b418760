main { display: grid; gap: 1rem; max-width: 80rem; margin-inline: auto; padding: 1rem 1.5rem 3rem }
