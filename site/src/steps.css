.steps { --step-size: 2rem; display: flex; flex-wrap: wrap; gap: 0.3125rem; margin: 0; padding: 0; list-style: none }
.steps li {
  display: grid;
  place-items: center;
  width: var(--step-size);
  height: var(--step-size);
  margin: 0;
  border: 1.5px solid transparent;
  border-radius: 50%;
  background: var(--secondary);
  font-size: 0.875rem;
  font-weight: 600;
  cursor: default;
}

/* Holds that were used are filled, and those that weren't are outlines. */
.steps .step-added { background: var(--primary); color: var(--primary-foreground) }
.steps .step-reordered, .steps .step-repeated { background: var(--selected); border-color: var(--primary-text); color: var(--primary-text) }
.steps .step-skipped { background: none; border: 2px dashed var(--destructive); color: var(--destructive) }
.steps .step-left_out, .steps .step-not_repeated { background: none; border: 1.5px dashed var(--input); color: var(--muted-foreground); font-weight: 400 }
.steps .step-not_reached { background: none; border: 1.5px dotted var(--border); color: var(--muted-foreground); font-weight: 400 }
.steps .step-required { background: var(--warning-soft); border-color: var(--warning-mark); color: var(--warning) }
.steps .step-changed { background: var(--foreground); color: var(--background) }

@media (max-width: 34rem) {
  .steps { --step-size: 1.75rem; gap: 0.25rem }
}
