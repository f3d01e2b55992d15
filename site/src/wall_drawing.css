/* The wall is plywood in dark mode too, so the colors that are drawn on it are fixed. */
.wall, .wall-key { --climb: #1d4ed8; --shortcut: #d01f1f; --hard: #f59e0b }

.wall {
  --hold-size: 9.5cqw;
  container-type: inline-size;
  position: relative;
  aspect-ratio: 100 / 130;
  border-radius: var(--radius);
  background:
    radial-gradient(circle, #5b432438 0 1.25px, transparent 2px) 0 0 / 10% calc(100% / 13),
    linear-gradient(165deg, #f3e7d0, #e7d3af);
  box-shadow: inset 0 0 0 1px #5b432426;
  user-select: none;
  print-color-adjust: exact;
}
.wall.crowded { --hold-size: 7cqw }
.wall.tappable { touch-action: manipulation }

.surface, svg { position: absolute; inset: 0; width: 100%; height: 100% }
svg { pointer-events: none }
polyline { fill: none; stroke-linecap: round; stroke-linejoin: round }
.plan { stroke: #6b5636; stroke-width: 0.55; stroke-dasharray: 1.2 1.5 }
.climb { color: var(--climb); fill: currentColor }
.climb.shortcut { color: var(--shortcut) }
.climb polyline { stroke: currentColor; stroke-width: 0.9 }

.hold { position: absolute; width: var(--hold-size); height: var(--hold-size); translate: -50% -50% }
.hold::before { content: ""; position: absolute; inset: -22%; border-radius: 50%; pointer-events: none }
.hold.required::before { background: color-mix(in srgb, var(--hard) 38%, transparent); border: 1.5px solid #b86e00 }
.hold.skipped::before { background: #d01f1f21; border: 2px dashed var(--shortcut) }
.hold.chosen::before { border: 3px solid var(--climb) }

.grip {
  position: relative;
  display: grid;
  place-items: center;
  width: 100%;
  height: 100%;
  min-height: 0;
  padding: 0;
  border-radius: var(--shape);
  background: var(--hold);
  color: var(--on-hold);
  font-size: calc(var(--hold-size) * 0.42);
  font-weight: 700;
  line-height: 1;
  box-shadow: inset 0 -0.2em 0 #00000030, inset 0 0.12em 0 #ffffff45, 0 0.15em 0.25em #3b2a1150;
}
.unused .grip { background: color-mix(in srgb, var(--hold) 22%, #f3e7d0); color: #4a3b24; box-shadow: inset 0 0 0 1px #5b432450 }
.shape-0 { --shape: 58% 42% 50% 50% / 46% 58% 42% 54% }
.shape-1 { --shape: 38% 62% 46% 54% / 56% 44% 56% 44% }
.shape-2 { --shape: 52% 48% 34% 40% / 62% 60% 40% 38% }
.shape-3 { --shape: 44% 36% 60% 52% / 42% 40% 60% 58% }

.tape {
  position: absolute;
  top: 50%;
  left: 118%;
  translate: 0 -50%;
  rotate: -4deg;
  padding: 0.15em 0.45em;
  background: #26211a;
  color: #fff;
  font-size: 2.7cqw;
  font-weight: 700;
  letter-spacing: 0.05em;
  text-transform: uppercase;
  pointer-events: none;
}
.tape.on-left { left: auto; right: 118% }

.wall-key { display: flex; flex-wrap: wrap; gap: 0.25rem 1rem; margin: 0; padding: 0; list-style: none; font-size: 0.8125rem; color: var(--muted-foreground) }
.wall-key li { display: flex; align-items: center; gap: 0.375rem; margin: 0 }
.key-plan { width: 1.25rem; border-top: 2px dashed currentColor }
.key-climb { width: 1.25rem; border-top: 3px solid var(--climb) }
.key-climb.shortcut { border-color: var(--shortcut) }
.key-required, .key-skipped { width: 0.875rem; height: 0.875rem; border-radius: 50% }
.key-required { background: color-mix(in srgb, var(--hard) 38%, transparent); border: 1.5px solid #b86e00 }
.key-skipped { border: 2px dashed var(--shortcut) }
