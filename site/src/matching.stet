// Pairs her pictures with the shots that are waiting for one, first with first.
import ./kinds { Listed }
import ./kit { Kit }
import ./names { Namer }
import ./renames { Rename }
import ./sequence { Sequence, sequence }
import ./shots { Shot, is_impossible, is_ruled_out }

pub data LeftOut { files: Set<Text> = Set(), shots: Set<Shot> = Set() }

pub data Misnamed { name: Text, shot: Shot }

// `retaken` has the files that may be the old versions of shots that she has retaken.
pub data Matching {
  pictures: Sequence,
  waiting: List<Shot>,
  misnamed: List<Misnamed>,
  retaken: List<Listed>,
}

// `captured` is in the order that she last ticked them, and has those that a rule now hides.
pub fn Matching.new(
  listed: [Listed],
  captured: [Shot],
  retakes: Set<Shot>,
  left_out: LeftOut,
) -> Matching {
  spec kept = listed.filter(file => not left_out.files.has(file.name))
  claim result.pictures
    == sequence(kept.filter(file => file.kind == :picture).map(file => file.name))
  claim result.waiting == captured.filter(shot => {
    not left_out.shots.has(shot) and kept.all(file => file.shot() != shot)
  })

  claim every file: Misnamed {
    spec is_listed = kept.has(Listed { name: file.name, kind: :misnamed(file.shot) })
    result.misnamed.has(file) == (is_listed and not left_out.shots.has(file.shot))
  }

  files = listed.filter(file => not left_out.files.has(file.name))
  filed = Set.of(files.filter_map(file => file.shot()))
  prove every shot: Shot { filed.has(shot) == not kept.all(file => file.shot() != shot) }

  retaken = Set.of(captured.filter(shot => retakes.has(shot) and not left_out.shots.has(shot)))
  Matching {
    pictures: sequence(files.filter(file => file.kind == :picture).map(file => file.name)),
    waiting: captured.filter(shot => not left_out.shots.has(shot) and not filed.has(shot)),
    misnamed: misnamed_among(files).filter(file => not left_out.shots.has(file.shot)),
    retaken: files.filter(file => file.shot() is some(shot) and retaken.has(shot)),
  }
}

fn misnamed_among(files: [Listed]) -> List<Misnamed> {
  claim every file: Misnamed {
    result.has(file) == files.has(Listed { name: file.name, kind: :misnamed(file.shot) })
  }

  files.filter_map(file => {
    :misnamed(shot) = file.kind else return none
    Misnamed { name: file.name, shot }
  })
}

// Then one picture that's missing or extra would give each later one another shot's name.
pub fn Matching.counts_differ(self) -> Bool {
  not @pictures.names.is_empty()
    and not @waiting.is_empty()
    and @pictures.names.size != @waiting.size
}

pub fn Matching.has_spare_pictures(self) -> Bool { @pictures.names.size > @waiting.size }

// A file is `contested` while another resembles the same shot.
pub type Status = ready | contested | no_longer_needed

// A row lacks a file or a shot if the other column is longer.
pub data Row { file: Text?, shot: Shot?, status: Status }

fn Matching.pair_count(self) -> Int {
  if @pictures.names.is_empty() { 0 } else { max(@pictures.names.size, @waiting.size) }
}

// The pictures come first, and then the misnamed files.
pub fn Matching.rows(self, kit: Kit) -> List<Row> {
  claim result.size == @pair_count() + @misnamed.size
  claim every at in 0..@pair_count() {
    result[at].file == @pictures.names.get(at)
      and result[at].shot == @waiting.get(at)
      and result[at].status != :contested
  }

  claim every at, file in @misnamed {
    spec row = result[@pair_count() + at]
    row.file == file.name
      and row.shot == file.shot
      and (row.status == :no_longer_needed
        or (row.status == :contested)
          == any other in @misnamed { other.shot == file.shot and other.name != file.name })
  }

  claim every row in result {
    (row.status == :no_longer_needed) == (row.shot is some(shot) and is_impossible(kit.rules, shot))
  }

  pairs = List.filled_by(@pair_count(), at => {
    shot: read Shot? = @waiting.get(at)
    Row { file: @pictures.names.get(at), shot, status: status_of(kit, shot, is_contested: false) }
  })

  contested = contested_shots(@misnamed)
  pairs + @misnamed.map(file => Row {
    file: file.name,
    shot: file.shot,
    status: status_of(kit, file.shot, is_contested: contested.has(file.shot)),
  })
}

fn status_of(kit: Kit, shot: read Shot?, is_contested: Bool) -> Status {
  if shot is some(taken) and is_ruled_out(kit, taken) { return :no_longer_needed }
  if is_contested { :contested } else { :ready }
}

fn contested_shots(misnamed: [Misnamed]) -> Set<Shot> {
  claim every file in misnamed {
    result.has(file.shot)
      == any other in misnamed { other.shot == file.shot and other.name != file.name }
  }

  last_names = Map.of(misnamed, file => (file.shot, file.name))
  Set.of(misnamed.filter(file => last_names.get(file.shot) != file.name).map(file => file.shot))
}

// What the script does.
pub fn Matching.renames(self, kit: Kit, namer: Namer) -> List<Rename> {
  claim if @counts_differ() { result.is_empty() }
  claim if not @counts_differ() and @rows(kit) returns rows {
    every rename: Rename {
      result.has(rename) == any row in rows {
        row.status == :ready
          and row.file == rename.from
          and row.shot is some(shot)
          and namer.name(shot) == rename.to
      }
    }
  }

  if @counts_differ() { return [] }
  @rows(kit).filter_map(row => match (row.file, row.shot, row.status) {
    (some(from), some(shot), :ready) => Rename { from, to: namer.name(shot) }
    else => none
  })
}

// No two files are given one shot's name, and none is given an impossible shot's.
pub proof fn each_name_goes_to_one_file(
  listed: [Listed],
  captured: [Shot],
  retakes: Set<Shot>,
  left_out: LeftOut,
  kit: Kit,
) {
  require captured.all_distinct(shot => shot)
  claim if Matching(listed, captured, retakes, left_out) returns matching
      and matching.rows(kit) returns rows {
    every a in rows {
      every b in rows {
        if a.status == :ready and b.status == :ready and a.shot is some(shot) and b.shot == shot {
          a.file == b.file and not is_impossible(kit.rules, shot)
        }
      }
    }
  }
}
