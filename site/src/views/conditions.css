.conditions { min-height: 14rem }
.rows { min-height: 0; max-height: 80dvh }
.row-link { display: block; height: auto; padding: 0; line-height: 1.3; text-align: start; white-space: normal }
small { display: block }
