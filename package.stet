stet 55 sha384:26ddffcae810c9e652173bd82c143449b901fbec22662ef3d37be99e9c436ea6b13803723d2f2c6d0cbd96cded67af8a

// All that this program may access. If its code needs more, stet check says what to add.
limits src/main.stet
  may run nothing
  may edit $XDG_STATE_HOME/mite, $HOME/.local/state/mite
  only src/storage, test/run may use files

  // A peach that's dealt has to take up its kept game, or the next save would replace that.
  only src/keeper may use src/app.App.deal
  only src/keeper, test/run may use src/app.App.new
