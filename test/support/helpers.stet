// Short ways to write pieces and parts. The helpers that no script needs are in helpers.tests.

import stackedmarks { Bitmap, Part, PieceId, Point }

pub fn art(rows: Str, x: i16 = 0, y: i16 = 0) -> Bitmap { Bitmap.from_art(rows, Point { x, y }) }

pub fn parts_of(clusters: [List<PieceId>]) -> List<Part> {
  var parts = List<Part>()
  for cluster, pieces in clusters {
    for piece in pieces { parts.push(Part { piece, cluster }) }
  }

  parts
}
