.loose-ends {
  display: grid;
  gap: 0.2rem;
  margin-bottom: 0.25rem;
  padding: 0.6rem 0.8rem;
  border-radius: var(--radius);
  font-size: 0.8rem;
  background: color-mix(in srgb, var(--amber-wash) 60%, transparent);
  overflow-wrap: anywhere;
}

.loose-ends > * { margin: 0 }
.loose-ends h3 { font-size: inherit; color: var(--amber-ink) }
