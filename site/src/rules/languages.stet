import json { Json }

// Each Sámi language is a case of its own. There's no case for "Sámi", and nothing says that one is
// close to another, so no code can fall back from one to its neighbor.
pub table Language | label: Str    | own_name: Str {
  south            | "South Sámi"  | "åarjelsaemien gïele"
  ume              | "Ume Sámi"    | "ubmejesámiengiälla"
  pite             | "Pite Sámi"   | "bidumsámegiella"
  lule             | "Lule Sámi"   | "julevsámegiella"
  north            | "North Sámi"  | "davvisámegiella"
  inari            | "Inari Sámi"  | "anarâškielâ"
  skolt            | "Skolt Sámi"  | "nuõrttsääʹmǩiõll"
  kildin           | "Kildin Sámi" | "кӣллт са̄мь кӣлл"
  ter              | "Ter Sámi"    | "таррь са̄мь кӣлл"
}

// The levels go from the easiest to the hardest.
pub table Level | label: Str {
  picture       | "Picture books"
  easy          | "Easy readers"
  chapter       | "Chapter books"
  fluent        | "Fluent reading"
}

// What someone reads in one language. A fluent reader of one may be a beginner in another.
pub data Skill { language: Language, easiest: Level, hardest: Level }
  where Int(easiest) <= Int(hardest)

pub Language is Json
pub Level is Json
pub Skill is Json

pub fn Skill.covers(self, language: Language, level: Level) -> Bool {
  @language == language and Int(@easiest) <= Int(level) <= Int(@hardest)
}
