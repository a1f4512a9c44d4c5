// What records are called. A view may ask for a name just as its record goes, so these don't insist
// on finding one.
import ../rules/records { HaulerId }
import ../rules/road { StretchId }
import ../store
import ./showing

pub fn hauler_name(id: HaulerId) -> Text {
  store.haulers.first_where(it => it.id == id)?.name else ""
}

pub fn stretch_name(id: StretchId) -> Text { showing.road.find(id)?.name else "" }

pub fn site_name(id: StretchId) -> Text { showing.road.find(id)?.site else "" }

// What a stretch branches from.
pub fn junction_name(parent: StretchId?) -> Text {
  parent.map(id => stretch_name(id)) else store.details.mill
}
