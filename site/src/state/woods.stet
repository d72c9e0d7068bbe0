// The county's land and broods, with her reserves and without them.
import ./county
import ./journal

pub live reserves = journal.notebook.reserves

// What she sees, hears and records goes by this.
pub live with_reserves = @without_reserves.with_reserves(@reserves)

// Sketches are graded, and charts outlined, by this.
pub live without_reserves = county.atlas.without_reserves
