stet 55 sha384:26ddffcae810c9e652173bd82c143449b901fbec22662ef3d37be99e9c436ea6b13803723d2f2c6d0cbd96cded67af8a

// All that this program may access. If its code needs more, stet check says what to add.
limits src/main.stet
  may listen on $--listen
  may read $--election, $--baseline, $BACKUP_SENT
  may edit $--data, data
  // Only a loader's report or withdrawal changes the published count.
  only src/loading may use saved_state.Database.change
  // Tokens are read only where their length is checked.
  only src/tokens may use config.tokens_from_env
  only src/tokens may use settings.Secret.expose
  nobody may use saved_state.Tx.skip_proof
