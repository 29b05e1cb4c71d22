// The skipping rhymes, one of which is chanted in each turn.
import json { Json }

pub table Rhyme | title: Str {
  goat          | "Granny's Goat"
  moon          | "Mister Moon"
  squid         | "Sid the Squid"
  pig           | "Judge Pig"
  sneeze        | "Uncle Otto"
  dragon        | "Dragon Toast"
  snail         | "Sammy Snail"
  yeti          | "Betty Yeti"
  captain       | "Captain Custard"
  ghost         | "Gus the Ghost"
  hen           | "Henry's Hen"
  brick         | "Doctor, Doctor"
}

pub Rhyme is Json

// The words of each beat, line by line.
pub fn Rhyme.lines(self) -> List<List<Text>> {
  verse(self).lines().map(line => line.split('|').list().map(words => Text(words)))
}

// A bar comes between one beat and the next.
table verse(rhyme: Rhyme) -> Str {
  :goat    => """
    Granny's|goat|ate my|coat,
    Burped a|button,|bought a|boat,
    Sailed to|town to|see the|queen,
    Ate her|crown and|turned bright|green.
    """
  :moon    => """
    Mister|Moon came|down for|tea,
    Sat his|bottom|on a|bee.
    Up he|shot with|such a|shout,
    All the|little|stars fell|out.
    """
  :squid   => """
    Sid the|squid went|out to|dance,
    Couldn't|find his|ten-leg|pants.
    Borrowed|five pairs|from his|mum.
    Where's he|going to|put his|bum?
    """
  :pig     => """
    Penny|Pickle|had a|pig,
    Dressed it|in a|judge's|wig.
    Now it|sits in|court all|day,
    Fining|people|bales of|hay.
    """
  :sneeze  => """
    Uncle|Otto|gave a|sneeze,
    Blew the|holes right|through the|cheese,
    Blew the|stripes clean|off the|cat.
    Bless you,|Otto.|Where's my|hat?
    """
  :dragon  => """
    Dragon,|dragon,|make my|toast,
    You're the|cook I|like the|most.
    Gently,|now, just|golden|brown…
    Whoops, and|there goes|half the|town.
    """
  :snail   => """
    Sammy|Snail has|joined a|race,
    Grim and|slimy|is his|face.
    Left last|Monday,|ten past|nine.
    Look! He's|near the|starting|line.
    """
  :yeti    => """
    Betty|Yeti|took a|bath,
    Left her|fur out|on the|path.
    Postman|thought it|was the|mat.
    Betty|had some|words on|that.
    """
  :captain => """
    Captain|Custard|went to|sea,
    Sailing|in a|cup of|tea.
    Stirred it|once and|stirred it|twice,
    Sank, and|said it|tasted|nice.
    """
  :ghost   => """
    Gus the|ghost, he|didn't|think,
    Washed his|sheet with|something|pink.
    Now when|Gus goes|boo at|night,
    People|cry out,|“Turkish|Delight!”
    """
  :hen     => """
    Henry's|hen laid|something|square,
    Gave him|quite a|nasty|stare.
    Henry|said, “That's|rather|nice.
    Paint on|spots, we'll|call it|dice.”
    """
  :brick   => """
    Doctor,|doctor,|come here|quick,
    Baby's|eaten|half a|brick.
    Doctor|said, “No|harm at|all.
    Feed him|more, he'll|lay a|wall.”
    """
}
