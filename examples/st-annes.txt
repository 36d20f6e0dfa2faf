# St Anne's keeps this one file from year to year.
parish St Anne's, Wick Green | id stannes.example | zone Europe/London | at St Anne's Church, Wick Green

# Highest first. An observance that loses its day is dropped, unless its rank moves.
rank Great Day
rank Principal Feast | moves
rank Festival | moves
rank Sunday
rank Memorial
rank Weekday

season Advent | from fourth Sunday before 25 Dec to 24 Dec
season Lent | from Easter - 46 to Easter - 1
season Triduum | from Easter - 3 to Easter - 1
season Summer | from 1 Jun to 31 Aug

# The usual week. A service with a rank gives way to a higher observance's own services.
service Holy Communion | every Sunday | 8:00-8:40 | except Easter
service Parish Eucharist | every Sunday | 10:30-11:45 | rank Sunday
service Evensong | every Sunday | 16:00-16:50 | except Summer
service Evensong | every Sunday | 18:30-19:20 | in Summer
service Midweek Eucharist | every Wednesday | 10:00-10:40 | rank Weekday
service Stations of the Cross | every Friday | 19:00-19:45 | in Lent | except Triduum
service Messy Church | every second Saturday of the month | 15:00-17:00 | except Summer, Triduum | at the Parish Hall

# Days that no feast may take.
observance Sunday of Advent | every Sunday | in Advent | rank Great Day
observance Sunday in Lent | every Sunday | in Lent | except Easter - 7 | rank Great Day
observance Holy Week | every day | in Easter - 6 to Easter - 4 | rank Great Day
observance Easter Week | every day | in Easter + 1 to Easter + 7 | rank Great Day

# Counted from Easter.
observance Ash Wednesday | on Easter - 46 | rank Great Day
  service Eucharist with Ashing | 19:30
observance Palm Sunday | on Easter - 7 | rank Great Day
  service Procession and Eucharist | 10:15-11:45 | note Meet on the Green, by the pump
observance Maundy Thursday | on Easter - 3 | rank Great Day
  service Eucharist of the Last Supper | 19:30-21:00
observance Good Friday | on Easter - 2 | rank Great Day
  service Liturgy of the Passion | 14:00-15:15
observance Easter Eve | on Easter - 1 | rank Great Day
observance Easter Day | on Easter | rank Great Day
  service Dawn Vigil | 5:30-7:00 | note Breakfast follows; all are welcome
  service Festal Eucharist | 10:30-12:00
observance Ascension Day | on Easter + 39 | rank Principal Feast
  service Sung Eucharist | 19:30
observance Pentecost | on Easter + 49 | rank Great Day
observance Trinity Sunday | on Easter + 56 | rank Principal Feast

# Fixed dates.
observance The Epiphany | on 6 Jan | rank Principal Feast
observance St Brigid (Naomh Bríd) | on 1 Feb | rank Memorial
observance St Joseph | on 19 Mar | rank Festival
observance The Annunciation | on 25 Mar | rank Principal Feast
  service Sung Eucharist | 19:30
observance St George | on 23 Apr | rank Festival
observance St Mark | on 25 Apr | rank Festival
observance St Anne, our Patron | on 26 Jul | rank Principal Feast
  service Patronal Eucharist | 19:30-21:00
observance Harvest Thanksgiving | on first Sunday of Oct | rank Festival
observance All Saints | on Sunday nearest 1 Nov | rank Principal Feast
observance St Andrew | on 30 Nov | rank Festival
observance St Nicholas | on 6 Dec | rank Memorial
observance Christmas Day | on 25 Dec | rank Great Day
  service Family Eucharist | 10:00
service Midnight Mass | on 24 Dec | 23:30-00:45
service Nine Lessons and Carols | on Sunday before 24 Dec | 18:30-20:00
