// The page.
import ./page/picture { Picture }

view Page() {
  <main><Picture/></main>
}
