# stackedmarks

Assembles letter clusters from bitmap pieces, for scripts such as Devanagari that hang letters from
a headline and add marks above and below them. SPEC.md has the brief.
