# crossings

A Stet package that evaluates ordered rules over quantities that grow or shrink steadily, and works out the exact ticks at which the outcome changes.
