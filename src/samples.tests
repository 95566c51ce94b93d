// Setups that the tests of several modules share.
import ./setup { Setup }

pub const benzene_toluene_file: [u8] = embed "../examples/benzene-toluene.json"
pub const three_alkanes_file: [u8] = embed "../examples/three-alkanes.json"

pub fn benzene_toluene() -> Setup { setup.read(benzene_toluene_file) }
pub fn three_alkanes() -> Setup { setup.read(three_alkanes_file) }
