// All that the picture shows, before any of it is drawn.
import ./contribution { is_contribution }
import ./fan { Fan, Generation }
import ./fraction { Fraction }
import ./inbreeding { Inbreeding }
import ./kinship { enough_tosses, is_kinship }
import ./marks { Marks }
import ./pedigree { Parents, Pedigree }
import ./subject { Subject }

pub type Chart {
  pub readonly pedigree: Pedigree,
  pub readonly subject: Subject,
  pub readonly parents: Parents,
  pub readonly generations: Generation,
  pub readonly fan: Fan,
  pub readonly inbreeding: Inbreeding,
  pub readonly marks: Marks,
}
  claim @subject.has_parents(@pedigree, @parents)
  // The coefficient comes from the whole pedigree, whatever the fan collapses or leaves out.
  claim is_kinship(@pedigree, @parents.father, @parents.mother, @inbreeding.coefficient)
  // Each amount that's shown is its bird's contribution, and a bird in the fan that has none shown
  // contributes nothing.
  claim every id, mark in @marks.by_ancestor {
    is_contribution(@pedigree, @parents, id, mark.amount)
  }
  claim every wedge in @fan.wedges {
    if wedge.bird is some(id) and not @marks.by_ancestor.has(id) {
      is_contribution(@pedigree, @parents, id, Fraction.zero())
    }
  }
  // The legend's amounts add up to exactly the coefficient.
  claim @marks.add_up_to(@inbreeding.coefficient, enough_tosses(@parents.father, @parents.mother))
  claim @fan.shows(@pedigree, @parents, @generations)
  // No bird is expanded twice.
  claim every one_at, one in @fan.wedges {
    every other_at, other in @fan.wedges {
      if one.bird == other.bird and one.branch is :expanded(_) and other.branch is :expanded(_) {
        one_at == other_at
      }
    }
  }

pub fn Chart.new(pedigree: Pedigree, subject: Subject, generations: Generation) -> Chart {
  claim result.pedigree == pedigree and result.subject == subject
  claim result.generations == generations

  parents = subject.parents(pedigree)
  fan = Fan.spread(pedigree, parents, generations)
  inbreeding = Inbreeding.of(pedigree, parents)
  marks = Marks.of(fan, inbreeding)
  Chart { pedigree, subject, parents, generations, fan, inbreeding, marks }
}

// Returns how a contribution compares with the largest, which is 1.
pub fn Chart.weight_of(self, amount: Fraction) -> F64 {
  largest = @inbreeding.contributions.first() else return 0.0
  amount.ratio_to(largest.amount)
}
