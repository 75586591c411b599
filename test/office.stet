// The sending hours that the scripts in this folder share.

import followups { Hours, Window }

pub fn office_hours() -> Hours {
  open = Window { opens: 8h, closes: 20h }
  Hours {
    zone: "America/New_York",
    monday: open,
    tuesday: open,
    wednesday: open,
    thursday: open,
    friday: open,
  }
}
