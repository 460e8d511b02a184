.catalog-tools :global(input[type=search]) { width: 19.5rem; max-width: 100% }
.variety { padding-inline-start: 0.9rem; font-weight: 400 }
@media print { .catalog-tools { display: none } }
@media (max-width: 30rem) {
  .catalog-tools > :global(:first-child), .catalog-tools :global(input[type=search]) { width: 100% }
  .segmented { margin: 0 }
}
