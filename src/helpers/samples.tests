// Small tables that several files of tests use.
import ../app { App }
import ../guide { Guide, Season }
import ../guide_csv
import ./quiz { peek_at_species }

// These are positions in the small guide.
pub const bark = 0
pub const leaf_edge = 1
pub const buds = 2

pub const ash = 0
pub const english_oak = 1
pub const sessile_oak = 2
pub const beech = 3
pub const elm = 4

// The oaks differ only in summer, the ash's bark varies, and nothing is known of the elm's.
const table_text = """
  species,bark,leaf edge / margin,buds
  (seasons),all,summer,autumn winter
  (tip),Look at chest height.,,
  Ash,smooth / ridged,toothed,black
  English oak,ridged,lobed,clustered
  Sessile oak,ridged,wavy,clustered
  Beech,smooth,wavy,pointed
  Elm,?,toothed,round
  """

pub fn small_guide() -> Frozen<Guide> { Frozen.of(guide_csv.read(table_text)) }

// Returns a quiz on the small guide whose first tree is of this species.
pub fn app_with(hidden: Size, season: Season) -> App { dealing(small_guide(), hidden, season) }

// The same, on any guide with a few species.
pub fn dealing(trees: Frozen<Guide>, hidden: Size, season: Season) -> App {
  for seed in 0..100 {
    app = App.new(trees, season, seed)
    if peek_at_species(app.round) == hidden { return app }
  }

  panic("no seed deals that species")
}

// Returns a table for trying out one cell. Seed 7 deals the ash, unless a season is given.
pub fn ash_and_elm(elm_bark: Str) -> Text { "species,bark\nAsh,smooth\nElm,{elm_bark}\n" }

// With winter given, seed 7 deals a smooth lime, on which no look rules anything out.
pub const overlapping_barks = """
  species,bark,buds,flowers
  (seasons),all,all,spring
  Ash,smooth / ridged,black,purple
  Elm,smooth / scaly,brown,red
  Lime,smooth / fluted,?,yellow
  """
