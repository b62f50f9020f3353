// What a visitor sees, whichever address they've opened.
import icons { Icon }
import ../../src/blog
import ./sign_in { SignInForm }

pub view Welcome() {
  live blog_name = Server.blog.name()

  <main class="flow narrow porch">
    <div class="welcome">
      <Icon name={icons.hourglass}/>
      <h1>{@blog_name else "Welcome"}</h1>
      <p class="muted">
        "See the time that you've bought or been given, and the day that it runs out."
      </p>
      <div class="ribbon" aria-hidden="true">
        <i class="tier-basic"></i>
        <i class="tier-premium"></i>
        <i class="tier-basic"></i>
      </div>
    </div>
    <SignInForm/>
  </main>
}
