// Searches all the segments of a store, as if they were one. `count`, `find` and `spellings` each
// take a snapshot of the store, and then find the matches in each of its segments. With `is_word`,
// they only take the matches that are whole words.
part search/count, search/find, search/spellings
part search/runs, search/whole_words, search/stretches, search/ordering
part proofs/candidates, proofs/ranks, proofs/hits, proofs/tallies, proofs/words

import json { Json }
import ./archive as archives { Archive }
import ./block_file
import ./catalog as catalogs { Catalog, SegmentId }
import ./char_table { CharTable }
import ./manuscript { Name }
import ./paging { Place, fits_in, is_within }
import ./pattern as patterns { Pattern }
import ./sealed as sealed_segments { Sealed, Suffix }
import ./segment as segments { Segment, Slots }
import ./segment_format { Position }
import ./source_map { Passage }
import ./store as stores { SegmentFiles, Store }
import ./suffix_order { Comparer }
import ./word_breaks { WordBreaks }

pub data EmptyQuery {}

EmptyQuery is Shown {
  fn text(self) -> LogLine { "the query needs a character that the table doesn't ignore" }
}

// The search read this state of the store, and its segments were as they were written.
spec fn has_read(archive: Archive) -> Bool {
  (last Store.read_catalog returned catalog and identical(catalog, archive.catalog))
    and archive.reads_back()
}

fn pattern_of(query: Str, is_word: Bool, catalog: Catalog) -> Pattern {
  letters = catalog.rules.strip(query.char_list())
  if letters.is_empty() { fail EmptyQuery {} }
  Pattern { letters, is_word }
}
