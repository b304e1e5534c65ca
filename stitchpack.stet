// Packs and unpacks an embroidery machine's needle moves in four kilobytes of working memory.

pub module

import ./decoder
import ./encoder
import ./format

pub type Encoder = encoder.Encoder
pub type Decoder = decoder.Decoder
pub type Damaged = decoder.Damaged
pub type Progress = format.Progress
