// The options that every run has, whether it's a storm or a story. The comments on the fields are
// their help. `--seed` isn't here, since its help differs between the two.
import cli

pub type Count = Int where 1 <= it <= 1 << 56  // any Size but 0

pub data Setup {
  nodes: Count = 3,   // how many nodes the chain starts with
  copies: Count = 1,  // how many copies a take needs before it's acknowledged
}

pub Setup is cli.Cli
