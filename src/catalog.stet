// The current set of segments. Each method is one step under the index's lock, so none of them
// reads a document's text or builds a segment.
import ./live_segment { LiveSegment, SegmentNumber }
import ./publication { Publication }
import ./view { View }

pub type Catalog { segments: List<LiveSegment> = [], next_number: SegmentNumber = 0 }

pub fn Catalog.new() -> Catalog { Catalog {} }

pub fn Catalog.view(self) -> View { View.of(Frozen.of(@segments)) }

// Deletes the older versions and adds the new ones in one step, so no view has both or neither.
pub fn Catalog.publish(edit self, publication: Publication) {
  for edit live in @segments { publication.delete_older_versions(edit live) }
  @segments.retain(live => live.live_count > 0)
  if publication.segment is some(segment) {
    @segments.push(LiveSegment.new(@next_number, segment))
    @next_number += 1
  }
}
