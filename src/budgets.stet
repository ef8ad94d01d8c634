// Decides when a search weighs the quotas, and how much effort they get.
//
// Quotas can spare the search almost all of its steps, but may also take far longer than drawing
// would. So they only get about as much time as the steps have taken.

const effort_per_step = 32

pub type Budget {
  fewest_steps: Int,  // just finding the quotas takes about as long as this many
  steps: Size = 0,
}

// For a tenant that had this many servers.
pub fn Budget.new(had: Size) -> Budget { Budget { fewest_steps: 32 + had * had } }

pub fn Budget.count_step(edit self) { @steps += 1 }

// Returns the effort for narrowing the draws, or none if that isn't due at this step. It's due each
// time that the steps have doubled, so each try has twice the effort of the last.
pub fn Budget.for_narrowing(self) -> Int? {
  if @steps < @fewest_steps or not @steps.is_power_of_two() { return none }
  @steps * effort_per_step
}

// A branch earns effort by the steps that are taken on it and below it, from `since` on.
pub type Account { since: Size }

pub fn Budget.open_account(self) -> Account { Account { since: @steps } }

// Pays out all that a branch has earned for an attempt to rule it out, or returns none if that's
// still too little.
pub fn Budget.for_branch(self, edit account: Account) -> Int? {
  earned = @steps - account.since
  if earned < @fewest_steps { return none }
  account.since = @steps
  earned * effort_per_step
}
