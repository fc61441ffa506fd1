# A line that begins with # is a comment.
title: Swaps for next week

shift: Mon sorting
  when: 2027-03-08 09:00-12:00
  places: 4
  minimum: 3

shift: Tue van
  when: 2027-03-09 09:00-12:30
  places: 2
  needs: driving

shift: Wed desk
  when: 2027-03-10 13:00-16:00
  places: 2

volunteer: Amara Okafor
  skills: driving, lifting
  offers: Mon sorting
  accepts: Tue van

volunteer: Ben Cole
  offers: Tue van
  accepts: Wed desk

volunteer: Rosa Smith
  offers: Wed desk
  accepts: Mon sorting

volunteer: Dev Patel
  works: Wed desk
  offers: Mon sorting
  accepts: Tue van
