#shield { position: fixed; z-index: 1000; width: 24px; aspect-ratio: 1; translate: -50% -50% }

/* A finger or a pen lands less exactly than a mouse. */
#shield.roomy { width: 96px }
