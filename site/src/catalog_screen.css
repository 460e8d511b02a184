.catalog-tools :global(input[type=search]) { width: 19.5rem; max-width: 100% }
.variety { padding-inline-start: 0.9rem; font-weight: 400 }
@media print { .catalog-tools { display: none } }
