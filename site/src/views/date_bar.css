.date-bar {
  display: flex;
  flex-wrap: wrap;
  align-items: center;
  gap: 0.5rem 2rem;
  padding: 0.6rem 1rem;
  border: 1px solid var(--border);
  border-radius: var(--radius);
  background: var(--card);
}

.controls { display: flex; align-items: center; gap: 0.4rem }
.controls label { white-space: nowrap; font-weight: 600 }
.controls input { width: 7rem; min-width: 0 }

.timeline { flex: 1 1 18rem; display: grid }
.timeline input { width: 100%; height: 1rem; min-height: 0; margin: 0 }

/* The margins are half a thumb wide, so that each tick is above the thumb's place for its date. */
.ticks { position: relative; height: 1rem; margin-inline: 8px }

.tick {
  position: absolute;
  width: 14px;
  height: 14px;
  min-height: 0;
  padding: 0;
  translate: -50% 0;
  border-radius: 50%;
  cursor: pointer;
  --dot: var(--input);
  background: radial-gradient(var(--dot) 4px, transparent 5px);
}

.tick.passed { --dot: var(--red-ink) }
.tick:hover { scale: 1.4 }

.ends {
  display: flex;
  justify-content: space-between;
  font-size: 0.75rem;
  color: var(--muted-foreground);
}

@media print { .date-bar { display: none } }
