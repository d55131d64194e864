# Spending the Free Peaks

A TCP server that paces bulk downloads under percentile billing. SPEC.md is the brief.
