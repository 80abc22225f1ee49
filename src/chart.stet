// All that the picture shows, before any of it is drawn.
import ./fan { Fan, Generation }
import ./fraction { Fraction }
import ./inbreeding { Inbreeding }
import ./kinship { is_kinship }
import ./marks { Marks }
import ./pedigree { Parents, Pedigree }
import ./subject { Subject }

pub type Chart {
  pub readonly pedigree: Pedigree,
  pub readonly subject: Subject,
  pub readonly parents: Parents,
  pub readonly generations: Generation,
  pub readonly fan: Fan,
  pub readonly inbreeding: Inbreeding,
  pub readonly marks: Marks,
}
  claim @subject.has_parents(@pedigree, @parents)
  // The coefficient comes from the whole pedigree, whatever the fan collapses or leaves out.
  claim is_kinship(@pedigree, @parents.father, @parents.mother, @inbreeding.coefficient)
  claim @fan.shows(@pedigree, @parents, @generations)
  // No bird is expanded twice.
  claim every one_at, one in @fan.wedges {
    every other_at, other in @fan.wedges {
      if one.bird == other.bird and one.branch is :expanded(_) and other.branch is :expanded(_) {
        one_at == other_at
      }
    }
  }

pub fn Chart.new(pedigree: Pedigree, subject: Subject, generations: Generation) -> Chart {
  claim result.pedigree == pedigree and result.subject == subject
  claim result.generations == generations

  parents = subject.parents(pedigree)
  fan = Fan.spread(pedigree, parents, generations)
  inbreeding = Inbreeding.of(pedigree, parents)
  marks = Marks.of(fan, inbreeding)
  Chart { pedigree, subject, parents, generations, fan, inbreeding, marks }
}

// Returns how a contribution compares with the largest, which is 1.
pub fn Chart.weight_of(self, amount: Fraction) -> F64 {
  largest = @inbreeding.contributions.first() else return 0.0
  amount.ratio_to(largest.amount)
}
