// All that the picture shows, before any of it is drawn.
import ./fan { Fan, Generation }
import ./fraction { Fraction }
import ./inbreeding { Inbreeding }
import ./kinship { is_kinship }
import ./marks { Marks }
import ./pedigree { Pedigree }
import ./subject { Subject }

pub data Chart {
  pedigree: Pedigree,
  subject: Subject,
  fan: Fan,
  inbreeding: Inbreeding,
  marks: Marks,
}

pub fn Chart.new(pedigree: Pedigree, subject: Subject, generations: Generation) -> Chart {
  // The coefficient comes from the whole pedigree, whatever the fan collapses or leaves out.
  claim is_kinship(
    pedigree,
    subject.parents(pedigree).father,
    subject.parents(pedigree).mother,
    result.inbreeding.coefficient,
  )
  claim result.fan.shows(pedigree, subject.parents(pedigree), generations)

  parents = subject.parents(pedigree)
  fan = Fan.spread(pedigree, parents, generations)
  inbreeding = Inbreeding.of(pedigree, parents)
  marks = Marks.of(fan, inbreeding)
  Chart { pedigree, subject, fan, inbreeding, marks }
}

// Returns how a contribution compares with the largest, which is 1.
pub fn Chart.weight_of(self, amount: Fraction) -> F64 {
  largest = @inbreeding.contributions.first() else return 0.0
  amount.ratio_to(largest.amount)
}
