// The old C module in legacy/, which legacy.c connects to this port.

pub data SourceError { line_number: Size, message: Text }

pub port Legacy {
  // Packs the source text that FORMAT.md describes.
  pack(source: [u8]) readonly -> List<u8> fails SourceError
}
