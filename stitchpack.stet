// Packs and unpacks an embroidery machine's needle moves in four kilobytes of working memory.

pub module
