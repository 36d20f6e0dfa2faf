# Notes

## Open questions
- **What is a "free" day?** Here it's a day with no observance of equal or higher rank, so a transferred
  feast can take the day of a lower one. The spec forbids only displacing an equal or a higher one.
- **Who wins a tie?** Of two observances of one rank that are due on one day, the earlier line keeps it.
- **One calendar address, or one for each year?** The file is named for its year, so that publishing next
  year's in December can't take this Christmas out of subscribers' calendars. They subscribe once a year.
- **Which Easter?** The Western one, in the Gregorian calendar. The Orthodox date isn't offered.

## Rules that must always hold
1. A transferred observance never displaces one of equal or higher rank.
2. A day has one observance at most. One that loses its day loses it by my ranks, and if its rank
   moves, it goes to the very next free day.
3. Nothing that I typed vanishes or moves without the note saying why.
4. An event keeps its identifier when I correct its time, and no two events in a file share one.
5. Folding a long line never splits a character, and my text reads back as I typed it.
6. If my file has a mistake, I'm told its line, and what I've already published is left alone.
