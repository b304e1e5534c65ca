// Packs and unpacks an embroidery machine's needle moves in four kilobytes of working memory.

pub module

import ./decoder
import ./format

pub type Decoder = decoder.Decoder
pub type Damaged = decoder.Damaged
pub type Progress = format.Progress
