<script>
  // Where scripts don't run, the film just plays in a loop, and no help is shown.
  const film = document.querySelector("svg");
  const help = document.getElementById("help");

  function showHelp() {
    const state = film.animationsPaused() ? "Paused. Click the kitchen to play" : "Click the kitchen to pause";
    help.textContent = state + ", or the chart to jump to a time.";
  }

  function playOrPause() {
    if (film.animationsPaused()) film.unpauseAnimations(); else film.pauseAnimations();
    showHelp();
  }

  film.addEventListener("click", event => {
    if (!event.target.id.startsWith("jump-")) return playOrPause();
    film.setCurrentTime(Number(event.target.id.replace("jump-", "")) / 1000);
  });
  document.addEventListener("keydown", event => { if (event.key === " ") playOrPause(); });
  showHelp();
</script>
