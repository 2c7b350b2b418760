/* Unlike nowrap, this still lets a number break if it's wider than the whole line. */
.number { display: inline-block; text-decoration: inherit }
