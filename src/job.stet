// A merger's *job* replaces some segments with one that has just their live documents. It's a
// *merge* of several, or a *rewrite* of one, which only frees its deleted documents.

pub fn is_rewrite(input_count: Size) -> Bool { input_count == 1 }
