/* The errors get all the room that the counts don't need. */
.errors :global(th:first-child) { width: 100%; }

.message { display: block; white-space: pre-wrap; }
.code { font-size: .92em; }
.pages { margin: 0; padding: .5rem 0; }
