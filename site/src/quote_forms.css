.quote-form { width: 52rem }
textarea { min-height: 2.5rem }

/* The list and the notes give up the room for saying what someone else has changed. */
form:has(:global(.their-changes)) { display: flex; flex-direction: column; max-height: calc(100dvh - 5.5rem) }
form:has(:global(.their-changes)) > :global(.scope) { min-height: 5rem }
form:has(:global(.their-changes)) textarea { max-height: 5rem }
