# Try changing who accepts what, and watch the rings re-form.
title: Northside Food Bank: swaps for 8 to 14 March

shift: Mon sorting
  places: 5
  minimum: 3

shift: Mon van
  places: 2
  minimum: 2
  needs: driving

shift: Tue pantry
  places: 4
  minimum: 4

shift: Tue kitchen
  places: 3
  minimum: 3
  needs: food hygiene

shift: Wed warehouse
  places: 4
  minimum: 3
  needs: lifting

shift: Wed front desk
  places: 2
  vacant: 1
  minimum: 2

shift: Thu pantry
  places: 4
  minimum: 3

shift: Thu deliveries
  places: 3
  vacant: 1
  minimum: 2
  needs: driving, lifting

shift: Fri sorting
  places: 5
  minimum: 5

shift: Fri kitchen
  places: 3
  minimum: 3
  needs: food hygiene

shift: Sat market stall
  places: 6
  minimum: 4

shift: Sat collection
  places: 4
  vacant: 2
  minimum: 2

shift: Sun stocktake
  places: 3
  minimum: 3

volunteer: Amara
  skills: driving
  offers: Mon sorting
  accepts: Mon van

volunteer: Ben
  skills: food hygiene, driving
  offers: Mon van
  accepts: Tue kitchen

volunteer: Chloé
  skills: food hygiene
  offers: Tue kitchen
  accepts: Fri sorting

volunteer: Dev
  offers: Fri sorting
  accepts: Sun stocktake

volunteer: Elif
  offers: Sun stocktake
  accepts: Mon sorting, Thu deliveries

volunteer: Farid
  skills: lifting
  offers: Tue pantry
  accepts: Wed warehouse

volunteer: Grace
  skills: lifting
  offers: Wed warehouse
  accepts: Thu pantry

volunteer: Hana
  offers: Thu pantry
  accepts: Tue pantry, Fri kitchen

volunteer: Ivan
  skills: food hygiene
  offers: Fri kitchen
  accepts: Sat market stall

volunteer: Joy
  skills: food hygiene
  offers: Sat market stall
  accepts: Fri kitchen

volunteer: Kofi
  offers: Sat market stall
  accepts: Fri sorting

volunteer: Lena
  offers: Fri sorting
  accepts: Tue pantry

volunteer: Mateo
  offers: Tue pantry
  accepts: Wed front desk

volunteer: Nia
  skills: driving, lifting
  offers: Wed warehouse
  accepts: Thu deliveries

volunteer: Oscar
  offers: Thu pantry
  accepts: Sat collection

volunteer: Priya
  offers: Mon sorting
  accepts: Thu deliveries, Fri kitchen

volunteer: Quentin
  skills: driving
  offers: Mon van
  accepts: Sat collection

volunteer: Rosa
  skills: food hygiene
  offers: Sat collection
  accepts: Tue kitchen
