.sheet { align-content: start }
p { line-height: 1.55 }

.keys :global(dl) { display: block; columns: 2; column-gap: 2rem; margin: 0 }
.keys :global(dl > div) { display: flex; justify-content: space-between; padding: 0.1rem 0; border: 0; break-inside: avoid }

@media (hover: none) {
  .keys { display: none }
}
