# Korean remote text entry

A TCP server that turns a television remote's keys into Korean text. SPEC.md describes it.
