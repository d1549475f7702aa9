// The chapter with all the numbers that the costs are worked out from.
import ./chapter { Chapter }
import ./library_table { LibraryTable }

pub view EstimatesChapter() {
  <Chapter number={3} title="The estimates" hint="The starting figures are made up. Replace them with your own.">
    <LibraryTable/>
  </Chapter>
}
