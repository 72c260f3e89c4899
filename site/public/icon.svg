<svg xmlns="http://www.w3.org/2000/svg" viewBox="0 0 32 32"><rect width="32" height="32" rx="6" fill="#bfdde2"/><path d="M0 10h6v22H6a6 6 0 0 1-6-6zM32 10h-6v22a6 6 0 0 0 6-6z" fill="#b06f4c"/><g fill="none" stroke-linecap="round"><path d="M5 10q11 22 22 0" stroke="#573a17" stroke-width="4.5"/><path d="M5 10q11 22 22 0" stroke="#eec564" stroke-width="2.5"/></g></svg>
