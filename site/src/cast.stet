// Who the volunteers are. Their initials run from A to T, and their looks are no clue to anything.
import ./phrases { in_words }
import ./smell { Person }

// The paths are drawn behind and in front of a head that has a radius of 22.
pub table Hair | behind: Literal                         | in_front: Literal {
  crop         | ""                                      | "M-22-3C-28-35 28-35 22-3Q20-13 14-14H-14Q-20-13-22-3Z"
  quiff        | ""                                      | "M-22-3C-27-20-20-27-10-28Q8-39 24-30Q20-26 21-21Q25-14 22-3Q18-14 10-15Q-8-10-16-15Z"
  spikes       | ""                                      | "M-22-3L-26-22-17-21-14-33-5-25 2-36 8-25 17-31 18-20 26-20 22-3 15-14H-15Z"
  bald         | "M-20 6C-32 4-31-14-17-14H17C31-14 32 4 20 6Z" | ""
  beanie       | "M-6-33a6 6 0 1 1 12 0a6 6 0 1 1-12 0Z" | "M-23-9C-25-37 25-37 23-9ZM-24-16H24V-8H-24Z"
  bob          | "M-28 14C-34-39 34-39 28 14Q28 21 20 21H-20Q-28 21-28 14Z" | "M-23-6C-22-31 22-31 23-6L20-10H-20Z"
  long         | "M-31 29C-36-45 36-45 31 29Q20 36 13 27V10H-13V27Q-20 36-31 29Z" | "M-23-1C-26-33 26-33 23-1Q12-8 7-16Q-5-5-23-1Z"
  bun          | "M-10-28a10 10 0 1 1 20 0a10 10 0 1 1-20 0Z" | "M-23 0C-27-33 27-33 23 0Q8-7 0-17Q-8-7-23 0Z"
  bunches      | "M-19-9C-42-22-42 20-29 17Q-22 12-19-9ZM19-9C42-22 42 20 29 17Q22 12 19-9Z" | "M-23 0C-27-33 27-33 23 0Q8-7 0-17Q-8-7-23 0Z"
  curls        | "M-22 14a10 10 0 0 1-8-17a11 11 0 0 1 5-19a12 12 0 0 1 16-10a13 13 0 0 1 18 0a12 12 0 0 1 16 10a11 11 0 0 1 5 19a10 10 0 0 1-8 17Z" | "M-22-5C-22-30 22-30 22-5Q16-15 0-14Q-16-15-22-5Z"
}

pub type Trimming = plain | glasses | mustache | beard | earrings | freckles | bow_tie

pub table Volunteer | called: Str | hair: Hair | hair_color: Literal | skin: Literal
    | shirt: Literal | trimming: Trimming {
  ada   | "Ada"   | :bob     | "#3a2a2e" | "#f6cfae" | "#e4572e" | :glasses
  bo    | "Bo"    | :spikes  | "#2f2a35" | "#eec08f" | "#f2b632" | :plain
  cleo  | "Cleo"  | :curls   | "#3b2620" | "#a5673f" | "#3d9ca8" | :earrings
  dev   | "Dev"   | :quiff   | "#2f2a35" | "#c98b5a" | "#f4efe2" | :bow_tie
  edie  | "Edie"  | :bun     | "#d9d6dc" | "#f7d3bd" | "#8d6bb8" | :glasses
  femi  | "Femi"  | :crop    | "#2a2024" | "#8f5a38" | "#f08a3c" | :beard
  gus   | "Gus"   | :bald    | "#b9b4b0" | "#f3b994" | "#4a78c2" | :mustache
  hana  | "Hana"  | :long    | "#2f2a35" | "#f3d0a7" | "#f29bab" | :plain
  ivan  | "Ivan"  | :beanie  | "#b5472f" | "#f6cfae" | "#56657a" | :beard
  juno  | "Juno"  | :bunches | "#e07b2e" | "#f9d9c0" | "#3d9ca8" | :freckles
  kofi  | "Kofi"  | :crop    | "#2a2024" | "#96603c" | "#f2b632" | :glasses
  lola  | "Lola"  | :long    | "#f0c75a" | "#f6cfae" | "#4a78c2" | :earrings
  milo  | "Milo"  | :curls   | "#a8572a" | "#f7d3bd" | "#56657a" | :freckles
  nia   | "Nia"   | :bun     | "#2a2024" | "#9a613b" | "#e4572e" | :earrings
  otto  | "Otto"  | :quiff   | "#e8e4dc" | "#f3b994" | "#a23e48" | :mustache
  pia   | "Pia"   | :bunches | "#3b2620" | "#d39a68" | "#8d6bb8" | :glasses
  quinn | "Quinn" | :spikes  | "#4f9fe0" | "#f6cfae" | "#3a3542" | :earrings
  rosa  | "Rosa"  | :bob     | "#a5303a" | "#dba777" | "#f4efe2" | :plain
  sven  | "Sven"  | :crop    | "#e9bf55" | "#f9d9c0" | "#3d9ca8" | :beard
  tariq | "Tariq" | :beanie  | "#35608f" | "#c98b5a" | "#f08a3c" | :plain
}

pub fn volunteer(person: Person) -> Volunteer { Volunteer.all[person] }

pub fn name_of(person: Person) -> Text { volunteer(person).called }

pub fn initial_of(person: Person) -> Text { volunteer(person).called.first_bytes(1) }

// Lists people as a sentence would, as in "Ada, Bo and Cleo".
pub fn names_of(people: [Person]) -> Text { in_words(people.map(name_of)) }
