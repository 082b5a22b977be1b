# Notes

## Open questions
1. **Is a site's mean the class's, or each student's?** SPEC.md has one mean "for each site", but
   uses "the student's latest" fit and grades means. The portal reports both. A student's mean has
   only their fits. The class's mean has, for each specimen, the newest of the fits that enter the
   students' own means. If each specimen has one student, that's simply everyone's latest fits.
2. **May students see the class's mean before the site is locked?** They may. It has no names, but
   a student can work out a classmate's numbers from it, most easily while it has few fits.
3. **Does a site with only planes have a mean?** It has none. Planes are drawn toward "the mean of
   the lines", and without a line they can't tell a direction from its opposite.
4. **If a student's latest fit is over the limit, does their earlier one count?** It doesn't. They
   have withdrawn it, so the specimen is left out of their mean.

## Rules that must always hold
1. No specimen counts twice in a mean.
2. A mean uses my latest fit for each specimen, and never one that I've replaced.
3. A fit whose deviation exceeds the site's limit is left out, and no other latest fit is left out
   of my mean.
4. Every declination is from 0 to 3599, and every inclination from -900 to 900.
5. A confidence cone is reported only for three fits or more, at least one of them a line.
6. Once a site is locked, nothing that its means depend on changes.
7. Nobody else can submit a fit as me, and no other student can list my fits or read my mean.
