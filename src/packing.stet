// How one instant goes on the air, and what the user is told of that.
import ./choice { Choice, Omitted }
import ./measurement { Measurement }
import ./message { Announcement, Batch, FrameCount, Message, Part, Slot }
import ./settings { Settings }

pub data Packing {
  announcement: Announcement?,
  batch: Batch,
  parts: List<List<Measurement>>,
  copy_count: Int,     // How many of the first parts are sent again, after the last.
  copies_wanted: Int,  // How many would be, if the radio had room.
  omitted: Omitted,
} where parts.size == batch.frame_count and 0 <= copy_count <= parts.size

pub fn Packing.summary(self) -> Summary {
  Summary {
    frame_count: @batch.frame_count,
    copy_count: @copy_count,
    copies_wanted: @copies_wanted,
    omitted: @omitted,
  }
}

// What the user is told of one instant. Its frames don't include an announcement or the copies.
pub data Summary { frame_count: FrameCount, copy_count: Int, copies_wanted: Int, omitted: Omitted }

pub fn Summary.loses_nothing(self) -> Bool { @omitted.is_empty() and not @lacks_copies() }

pub fn Summary.lacks_copies(self) -> Bool { @copy_count < @copies_wanted }

// ## What the claims mean

pub spec fn Packing.chosen(self) -> Choice { Choice { parts: @parts, omitted: @omitted } }

// Whether it keeps to the radio's limit, copies and all, and no other copy that was asked for
// would. It also has to say truly how many were asked for.
pub spec fn Packing.has_due_copies(self, settings: Settings) -> Bool {
  on_air = @instant_messages().size
  on_air <= settings.radio.max_frames
    and if settings.send_twice {
      @copies_wanted == @parts.size
        and (on_air == 2 * @parts.size or on_air == settings.radio.max_frames)
    } else {
      @copies_wanted == 0 and on_air == @parts.size
    }
}

// Whether every measurement goes on the air, and every frame twice if that's asked for.
pub spec fn Packing.sends_all(self, measurements: [Measurement], twice: Bool) -> Bool {
  opaque
  originals = part_messages(@batch, @parts)
  (every each in measurements { @chosen().sent().has(each) })
    and if twice { @instant_messages() == originals + originals }
}

pub spec fn Packing.announcement_messages(self) -> List<Message> {
  if @announcement is some(announcement) { [:announcement(announcement)] } else { [] }
}

pub spec fn Packing.instant_messages(self) -> List<Message> {
  originals = part_messages(@batch, @parts)
  originals + originals[..@copy_count]
}

pub spec fn part_messages(batch: Batch, parts: [List<Measurement>]) -> List<Message> {
  require parts.size == batch.frame_count

  range_list(0, parts.size)
    .map(index => Message.part(Part { slot: Slot { batch, index }, measurements: parts[index] }))
}
