cy: 1 outdated, 0 unverified, 0 up to date

  1. amount: /cy/budd-dal-plant (original /child-benefit.html)
     under    Child Benefit > What you'll get
     amount   £25.60 a week → £26.05 a week
     was      | Eldest child | £25.60 a week |
     now      | Eldest child | £26.05 a week |

  2. deadline: /cy/budd-dal-plant (original /child-benefit.html)
     under    Child Benefit > How to claim
     notice   /notices.html#changes
     deadline 28 days → 14 days
     was      Tell us within 28 days if your circumstances change.
     now      Tell us within 14 days if your circumstances change.

  3. link: /cy/budd-dal-plant (original /child-benefit.html)
     under    Child Benefit > How to claim
     link     /forms/ch2 → /claim-online
     was      Fill in the claim form.
     now      Fill in the claim form.

  4. wording: /cy/budd-dal-plant (original /child-benefit.html)
     under    Child Benefit > How to claim
     was      Send us the child's birth certificate by post.
     now      Upload a photo of the child's birth certificate.

pl: 1 outdated, 1 unverified, 0 up to date

  1. deadline: /pl/zasilek-opiekunczy (original /carers-allowance.html)
     under    Carer's Allowance
     notice   /notices.html#changes
     deadline 28 days → 14 days
     was      Tell us within 28 days if your circumstances change.
     now      Tell us within 14 days if your circumstances change.

  unverified: /pl/zasilek-na-dziecko (original /child-benefit.html)
     can't get revision 40 of /child-benefit.html: status 404
