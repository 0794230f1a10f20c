/* A tap goes through the words, to any mark that they lie over. */
:global(#tapped-tip) { pointer-events: none }
