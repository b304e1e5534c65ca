# stitchpack
Packs and unpacks an embroidery machine's needle moves in four kilobytes of working memory. SPEC.md describes it, and NOTES.md has its rules.
