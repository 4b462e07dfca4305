.rows { max-height: max(18rem, 100dvh - 26rem) }
.row-link { display: block; height: auto; padding: 0; line-height: 1.3; text-align: start; white-space: normal }
small { display: block }
