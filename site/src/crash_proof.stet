// The row and the last bench are kept in the storage area :unsent, which outlasts a killed browser.

// As the page opens, that area may be putting back what a crash took. The page's own writes wait.
pub const recovery_time = 500ms

// A reload can cancel the crash-proof copy of the last change. Any write has it made again.
task copy_again {
  await sleep(recovery_time)
  _ = Storage.set(:unsent, "opened", "{Clock.now().ms()}")
}
